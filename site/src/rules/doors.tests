expect [-5, 0, 1, 10_000, 10_001].map(in_centimeters) == [0, 0, 1, 1, 2]
expect [91, 90, 41, 40, 1, 0].map(danger_at) == [:safe, :near, :near, :lapping, :lapping, :flooded]
