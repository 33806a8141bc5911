ctrl+d     -> table.fill_down when selection == table
ctrl+r     -> table.fill_right when selection == table
tab        -> table.next_cell when selection == table and focus == editor
ctrl+t r   -> table.insert_row when selection == table
ctrl+t c   -> table.insert_column when selection == table
ctrl+t d r -> table.delete_row when selection == table
ctrl+t d c -> table.delete_column when selection == table
ctrl+t m   -> table.merge_cells when selection == table and not read_only
