expect [1234.5, 37.83, -0.07449, 0.0].map(signed) == ["+1235", "+37.8", "−0.0745", "0"]
expect [150.0, 0.125, 1e-7].map(exact) == ["150", "0.125", "0.0000001"]
expect [0.0009, 0.0521].map(p_value) == ["p < 0.001", "p = 0.052"]
expect [1, 3000].map(cell_count) == ["1 cell", "3,000 cells"]
expect runs([1, 2, 3, 7, 9, 10]) == "1–3, 7, 9–10" and runs([]) == ""
expect [4.871e-12, -9.999e6].map(signed) == ["+4.87e−12", "−1.00e7"]
expect [-50.0, 1.5e-11, 1_001_000.0].map(tick_label) == ["−50", "1.5e−11", "1.001e6"]
