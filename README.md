# variants

Multiplies one simulation folder into a tree of permitted variants.
