// Playing by the keyboard.
import widgets/shortcuts { Command }
import ./moves
import ./presses
import ./rules/grid
import ./rules/herd { Group }
import ./selection
import ./session

pub type Action = west | east | north | south | go | repeat | stay | next_leader | pick(Group)

pub const commands: List<Command<Action>> = [
  Command { id: Action.west, label: "Look west", keys: "left" },
  Command { id: Action.east, label: "Look east", keys: "right" },
  Command { id: Action.north, label: "Look north", keys: "up" },
  Command { id: Action.south, label: "Look south", keys: "down" },
  Command { id: Action.stay, label: "Look back at the herd", keys: "escape" },
  Command { id: Action.next_leader, label: "Next leader, alone", keys: "l" },
  Command { id: Action.pick(:bulls), label: "All the bulls lead", keys: "b" },
  Command { id: Action.pick(:cows), label: "All the cows lead", keys: "c" },
  Command { id: Action.pick(:yearlings), label: "All the yearlings lead", keys: "y" },
  Command { id: Action.pick(:everyone), label: "Everyone who can leads", keys: "e" },
  Command { id: Action.go, label: "Go", keys: "g" },
  Command { id: Action.repeat, label: "Same as yesterday", keys: "r" },
]

pub fn run(pressed: Action, event: KeyEvent) {
  if not session.played.is_winter() { return }
  match pressed {
    :west => look(-1, 0)
    :east => look(1, 0)
    :north => look(0, -1)
    :south => look(0, 1)
    :stay => selection.choose(none)
    :next_leader => pass_the_lead()
    :pick(group) => selection.choose_group(group)
    :go => moves.march(presses.key(event) else return)
    :repeat => moves.repeat_yesterday(presses.key(event) else return)
  }
}

fn look(across: Int, down: Int) {
  next = grid.place_at(grid.column_of(selection.goal) + across, grid.row_of(selection.goal) + down)
  if next is not none { selection.choose(next) }
}

fn pass_the_lead() {
  animals = session.played.herd.animals
  in_turn = List.filled_by(animals.size, offset => (selection.team[0] + 1 + offset) % animals.size)
  next = in_turn.first_where(number => animals[number].can_break_trail()) else return
  selection.choose_team([next])
}
