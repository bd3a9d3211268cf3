
3610057633 12350 20 2 4841
