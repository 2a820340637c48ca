# Veneer
A timber stock server that finds consecutive veneer leaves for a run of cabin panels.
