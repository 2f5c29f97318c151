
3807884131 12251 21 2 4683
