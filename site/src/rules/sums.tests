import ./samples { hut }

expect average_text(hut(), [none, none, none, none, none, 35], 4) == "E = (2×B + C) ÷ 3"
expect average_text(hut(), [none, 10, none, none, 30, 35], 4) == "30 = (2×10 + C) ÷ 3"

expect sum_text([Term { at: 2, times: 3 }, Term { at: 0, times: -2 }], [70, none, none])
  == "3×C − 2×70"
