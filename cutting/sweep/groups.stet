// Groups of numbers that can be merged, also known as union-find. The one in the package `graph`
// has no claims, and panics beyond 2^32 numbers.

// Each number points to a smaller one in its group, except for the smallest, which is its label.
pub type Groups { parents: List<Size>, pub readonly labels: ProofOnly<List<Size>> }
  claim is_forest(@parents, @labels)

spec fn is_forest(parents: [Size], labels: [Size]) -> Bool {
  parents.size == labels.size and every number, parent in parents {
    parent <= number
      and labels[number] == labels[parent]
      and labels[number] <= number
      and (parent == number) == (labels[number] == number)
  }
}

pub fn Groups.new(size: Size) -> Groups {
  claim result.labels.size == size and every number, label in result.labels { label == number }

  parents = List.filled_by(size, number => Size(number))
  Groups { labels: proof_only(parents), parents }
}

pub fn Groups.merge(edit self, a: Size, b: Size) {
  spec first = (old @labels)[a]
  spec second = (old @labels)[b]

  proved require a < @labels.size and b < @labels.size
  claim @labels.size == old @labels.size
  claim every number, label in old @labels {
    @labels[number] == if label == max(first, second) { min(first, second) } else { label }
  }

  (root, other_root) = (@find(a), @find(b))
  (kept, lost) = (min(root, other_root), max(root, other_root))
  @parents[lost] = kept
  @labels = proof_only(@labels.map(label => if label == lost { kept } else { label }))
}

fn Groups.find(edit self, start: Size) -> Size {
  proved require start < @labels.size
  claim @labels == old @labels and result == @labels[start] and @labels.get(result) == result

  var number: Size = start
  while @parents[number] < number {
    decreases number

    parent = @parents[number]
    @parents[number] = @parents[parent]
    number = parent
  }

  number
}

pub fn Groups.list_labels(self) -> List<Size> {
  claim result == @labels and every number, label in result { label <= number }

  var labels = List<Size>()
  for number, parent in @parents {
    labels.push(if parent == number { parent } else { labels[parent] })
  }

  labels
}
