// Grows a crystal by pushing its flat faces outward, and dissolves it by pulling them in.
