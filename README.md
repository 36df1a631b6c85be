# Carrom Club Night Caller
Calls a round robin's matches to free boards as results arrive.
