# knife

A Stet package that cuts a polygon along a drawn line, exactly. SPEC.md describes it.
