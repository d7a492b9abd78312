// Runs one program in many worlds at once, one in each lane of a Fleet.
//
// Each instruction has a mask of the lanes that are waiting at it. A sweep goes down the code, and
// runs each instruction for all of its lanes together. A branch splits a mask, and the halves join
// up again where their paths meet. A finished robot is in no mask, and between sweeps its lane is
// given the next world.
import ./code { Code }
import ./counters { Counters }
import ./fleet { Fleet }
import ./interpreter { Ending, Outcome }
import ./lane_masks { Lane, Lanes, each_lane, has_lane, lane_count, only_lane }
import ./world { World }

// A loop goes round again at once if it has this many lanes. With fewer, it waits for the next
// sweep, so that a few stuck robots don't hold up the rest. This only affects the speed.
const busy_loop_lanes = 16

// Returns how the program ends in each world.
pub simd fn run(code: Code, worlds: [World], max_steps: u32) -> List<Ending> {
  var machine = Machine.new(code), endings = List<Ending>()
  var world_in_lane = [0; lane_count], running: Lanes = 0
  endings.reserve(worlds.size)
  while running != 0 or endings.size < worlds.size {
    var loaded: Lanes = 0
    each_lane(~running, lane => {
      world = worlds.get(endings.size) else return
      machine.fleet.load(lane, world)
      loaded |= only_lane(lane)
      world_in_lane[lane] = endings.size
      endings.push(Ending { outcome: :out_of_steps, steps: 0 })  // It's filled in below.
    })

    machine.fleet.look_around()
    machine.steps_left.set(loaded, max_steps)
    machine.waiting.add(0, loaded)

    var stopped = Stopped {}
    while stopped.lanes() == 0 { stopped = machine.sweep(code) }

    each_lane(stopped.lanes(), lane => {
      steps = max_steps - machine.steps_left.get(lane)
      endings[world_in_lane[lane]] = Ending { outcome: machine.outcome(stopped, lane), steps }
    })

    running = (running | loaded) & ~stopped.lanes()
  }

  endings
}

type Machine { fleet: Fleet, steps_left: Counters, rounds_left: List<Counters>, waiting: Waiting }

// The lanes that finished in one sweep.
data Stopped { halted: Lanes = 0, crashed: Lanes = 0, out_of_steps: Lanes = 0 }

fn Stopped.lanes(self) -> Lanes { @halted | @crashed | @out_of_steps }

fn Machine.new(code: Code) -> Machine {
  Machine {
    fleet: Fleet.new(),
    steps_left: Counters.new(),
    rounds_left: List.filled(code.counter_widths.size, Counters.new()),
    waiting: Waiting.new(code.instructions.size),
  }
}

inline fn Machine.sweep(edit self, code: Code) -> Stopped {
  var stopped = Stopped {}, from: Size = 0
  while @waiting.first_from(from) is some(at) {
    from = at + 1
    lanes = @waiting.remove(at)
    match code.instructions[at] {
      :act(action) => {
        acting = @count_step(lanes, edit stopped)
        match action {
          :move => stopped.crashed |= @fleet.move(acting)
          :turn_left => @fleet.turn_right(acting, 3)
          :turn_right => @fleet.turn_right(acting, 1)
          :take_token => @fleet.take_tokens(acting)
        }

        @waiting.add(at + 1, acting & ~stopped.crashed)
      }
      :ask(question, exit) => {
        asking = @count_step(lanes, edit stopped)
        reading = @fleet.sense(question.sensor)
        yes = if question.is_negated { ~reading } else { reading }
        @waiting.add(at + 1, asking & yes)
        @waiting.add(exit, asking & ~yes)
      }
      :set_rounds(counter, rounds) => {
        @rounds_left[counter].set(lanes, rounds)
        @waiting.add(at + 1, lanes)
      }
      :next_round(counter, exit) => {
        looping = @rounds_left[counter].count_down(lanes)
        @waiting.add(at + 1, @count_step(looping, edit stopped))
        @waiting.add(exit, lanes & ~looping)
      }
      :jump(to) => {
        @waiting.add(to, lanes)
        if lanes.count_ones() >= busy_loop_lanes { from = min(from, to) }
      }
      :halt => stopped.halted = lanes
    }
  }

  stopped
}

// Returns the lanes that may take the step, and stops the others.
inline fn Machine.count_step(edit self, lanes: Lanes, edit stopped: Stopped) -> Lanes {
  able = @steps_left.count_down(lanes)
  stopped.out_of_steps |= lanes & ~able
  able
}

inline fn Machine.outcome(self, stopped: Stopped, lane: Lane) -> Outcome {
  if has_lane(stopped.out_of_steps, lane) { return :out_of_steps }
  if has_lane(stopped.crashed, lane) { return :crashed }
  if has_lane(@fleet.sense(:tokens_remain), lane) { :left_tokens } else { :collected }
}

// The lanes that are waiting at each instruction. `occupied` has a bit for each instruction that
// has any, so that a sweep can skip the code where no robot is.
type Waiting { lanes: List<Lanes>, occupied: List<u64> }

fn Waiting.new(size: Size) -> Waiting {
  Waiting { lanes: List.filled(size, u64(0)), occupied: List.filled(size / 64 + 1, u64(0)) }
}

inline fn Waiting.add(edit self, at: Size, lanes: Lanes) {
  @lanes[at] |= lanes
  @occupied[at / 64] |= u64(Int(lanes != 0)) << (at % 64)
}

inline fn Waiting.remove(edit self, at: Size) -> Lanes {
  @occupied[at / 64] &= ~(u64(1) << (at % 64))
  replace(edit @lanes[at], 0)
}

inline fn Waiting.first_from(self, from: Size) -> Size? {
  var word = from / 64, bits = @occupied[word] & (~u64(0) <<% (from % 64))
  while bits == 0 {
    word += 1
    bits = try @occupied.get(word)
  }

  64 * word + bits.trailing_zeros()
}
