# Floodplain

A crop rotation planner for fields that flood, which runs in the terminal.
