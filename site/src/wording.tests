expect [0, 5, 30, 125].map(in_parcels) == ["0", "0.5", "3", "12.5"]
