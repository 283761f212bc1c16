# outranking

A Stet package that sorts items into ordered categories by weighted agreement and vetoes.
