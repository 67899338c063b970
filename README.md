# Filtered Section Adjustment
Adjusts the leveling sections that a saved condition chooses, and names the marks that the choice cuts off from every benchmark. SPEC.md is the brief, and NOTES.md has the rules.
