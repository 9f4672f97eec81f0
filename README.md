# outline
Chooses which rows of a large hierarchy to show in a fixed number of lines.
