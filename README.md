# variants

Emits one file with conditional sections, from lines that are tagged by configuration.
