const inlet = Span { low: 10, high: 70, step: 60 }

expect inlet.values() == [10, 70]
expect exactly(40).values() == [40]
expect inlet.plus(inlet).values() == [20, 80, 140]
expect inlet.times(2).plus(inlet).values() == [30, 90, 150, 210]
expect exactly(150).plus(inlet.times(-2)).values() == [10, 130]

expect around([]) is none
expect around([25]) == exactly(25)
expect around([70, 10, 30]) == Span { low: 10, high: 70, step: 20 }
