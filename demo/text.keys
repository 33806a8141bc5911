ctrl+b     -> text.bold when focus == editor
ctrl+i     -> text.italic when focus == editor
ctrl+u     -> text.underline when focus == editor
ctrl+k     -> text.insert_link when focus == editor and selection == text
tab        -> text.indent when focus == editor
ctrl+alt+1 -> text.heading when focus == editor
