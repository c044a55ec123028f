# Branching Story Proofreader
Reads a branching story that's written as Python functions, without running it.
