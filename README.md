# Saving the Love Scene

A terminal game. Splice flawed film takes into a scene, then question a test viewer who has
inferred a story from nothing except your cut.
