# The Monkey's Missing Heart

A persuasion duel for the terminal, in which evidence can be hidden but not forged.
