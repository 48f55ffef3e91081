import ./samples { hut }

fn from_each_node(direction: Direction) -> List<Int> {
  List.filled_by(6, at => moved(hut(), at, direction))
}

expect from_each_node(:left) == [0, 0, 1, 3, 3, 5]
expect from_each_node(:right) == [1, 2, 2, 4, 4, 5]
expect from_each_node(:up) == [0, 1, 2, 0, 1, 4]
expect from_each_node(:down)[..3] == [3, 4, 4]
expect moved(hut(), 5, :down) == 5
