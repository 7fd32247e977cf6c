
2861376833 13218 22 2 4725
