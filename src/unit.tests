fn parts_after(parts: [F64; 4]) -> [F64; 4]? { renormalized(Quat { parts })?.parts }

expect parts_after([0.0, 0.0, 0.0, 1.0]) == some([0.0, 0.0, 0.0, 1.0])
expect parts_after([0.75, 0.0, 0.0, 1.0]) == some([0.6, 0.0, 0.0, 0.8])
expect parts_after([0.0, 0.75, 0.0, -1.0]) == some([0.0, -0.6, 0.0, 0.8])
expect parts_after([0.0, 0.0, 1.001, 0.0]) == some([0.0, 0.0, 1.0, 0.0])
expect parts_after([0.0, 0.0, 0.0, 0.0]) is none
expect parts_after([F64.nan(), 0.0, 0.0, 1.0]) is none
