// These tests run the supervisor task with several callers at once, in many orders, and watch it
// from outside, through its log and its replies.
import fake_net
import net
import sim
import system { LogLevel, LogRecord }
import ./curtain { TimeLimit }
import ./listeners
import ./protocol { Request }
import ./sensors { Level, Reading, Sensor, SequenceNumber }

const settings = Settings {
  beams: 1,
  a2_window: 1s,
  b1_window: 1s,
  b2_window: 1s,
  max_muting: 3s,
  max_stall: 2s,
  max_gap: 1s,
}

// The line as the log tells it. Muting and tripping are tracked apart, so they could overlap.
shared type WatchedLine {
  muted_since: MonotonicTime? = none,
  is_tripped: Bool = false,
  last_trip: MonotonicTime = MonotonicTime.distant_past(),
  cycles: Int = 0,
  trips: Int = 0,
  entries: Int = 0,
  forgotten_beams: Int = 0,
}

WatchedLine is Log {
  fn is_enabled(self, _level: LogLevel) -> Bool { true }
  fn line(self, _line: LogLine) {}

  fn record(edit self, record: LogRecord) {
    match record.message {
      "muting started" => {
        @muted_since = Clock.monotonic()
        @cycles += 1
      }
      "muting ended" => @muted_since = none
      "tripped" => {
        @is_tripped = true
        @last_trip = Clock.monotonic()
        @trips += 1
      }
      "curtain entered" => @entries += 1
      "beam forgotten" => @forgotten_beams += 1
      "reset" => @is_tripped = false
      else => {}
    }
  }
}

with Log = WatchedLine {}, Requests = mailbox.new()

fn is_never_muted_while_tripped() -> Bool { not (Log.is_tripped and Log.muted_since is not none) }

fn is_never_muted_too_long() -> Bool {
  since = Log.muted_since else return true
  Clock.monotonic() - since <= settings.max_muting
}

fn submit(request: Request) -> Answer { mailbox.call(Requests, :request(request)) }

fn report(label: Str, number: SequenceNumber, level: Level) -> Answer {
  sensor = Sensor.from_label(label) else panic("no such sensor")
  submit(:report(sensor, Reading { number, level }))
}

// Stands in for a listener with nothing waiting on the sensors' port.
fn keep_up() {
  loop {
    Backlog.note_catch_up(:sensors, Clock.monotonic())
    if tasks.sleep(settings.check_interval()) is not :woke { return }
  }
}

fn supervise(max_silence: TimeLimit? = none, callers: fn()) {
  supervise_alone(max_silence, () => tasks.cancel_when(callers, keep_up))
}

// Starts the line, and runs `callers` with both rules checked at every step.
fn supervise_alone(max_silence: TimeLimit? = none, callers: fn()) {
  // The simulator may resume a task late, which no timer could make up for.
  sim.set_max_delay(0s)
  always(
    () => is_never_muted_while_tripped() and is_never_muted_too_long(),
    () => {
      tasks.cancel_when(
        () => {
          for label in ["A1", "A2", "B1", "B2", "beam1"] { _ = report(label, 1, :clear) }

          expect submit(:reset(1)).phase == :guarding
          callers()
        },
        () => run(Settings { ..settings, max_silence }, Clock.monotonic()),
      )
    },
  )
}

fn enter() {
  for label in ["A1", "A2", "B1", "B2"] { _ = report(label, 2, :broken) }
}

fn leave() {
  for label in ["A1", "A2", "B1", "B2"] { _ = report(label, 3, :clear) }
}

// From no time to just past the maximum, with ties at the windows and at the maximum.
fn pause() { _ = tasks.sleep(sim.one_of([0s, 1s, 3s, 4s])) }

test "a pallet, a person and the panel act at once, and the line is never muted while tripped" {
  simulate(() => supervise(() => {
    _ = tasks.all(
      () => {
        enter()
        pause()
        leave()
      },
      () => {
        pause()
        answer = report("beam1", 2, :broken)
        expect answer.phase is :muted(_) | :tripped(_)
        pause()
        _ = report("beam1", 3, :clear)
      },
      () => {
        for number in 2..5 {
          pause()
          _ = submit(:reset(number))
        }
      },
    )
  }))

  // The shutdown has closed whatever was open.
  expect Log.is_tripped and Log.muted_since is none
}

test "lamps that report at once mute only if they arrive in order" {
  simulate(() => supervise(() => {
    phases = tasks.map(["A1", "A2", "B1", "B2"], label => report(label, 2, :broken).phase)
    is_in_order = phases[..] is [:entering(:a2, _), :entering(:b1, _), :entering(:b2, _), :muted(_)]
    expect Log.cycles == if is_in_order { 1 } else { 0 }
    expect Log.is_tripped == not is_in_order
  }))
}

test "of several copies of a report that arrive at once, just one counts" {
  simulate(() => supervise(() => {
    outcomes = tasks.map_index(3, _ => report("A1", 2, :broken).outcome)
    expect outcomes.count(outcome => outcome is :accepted) == 1
    expect not Log.is_tripped
  }))
}

test "the line trips as soon as a window is over, even if nothing arrives" {
  labels = each("A1", "A1 A2", "A1 A2 B1")
  supervise(() => {
    for label in labels.words() { _ = report(label, 2, :broken) }

    last_break = Clock.monotonic()
    _ = tasks.sleep(1m)
    expect 1s < Log.last_trip - last_break <= 1s + 1ms
  })
}

test "a hold-up before the supervisor's first step keeps a reset from clearing the startup trip" {
  sim.set_max_delay(0s)
  began = Clock.monotonic()
  _ = tasks.sleep(1m)
  tasks.cancel_when(
    () => {
      for label in ["A1", "A2", "B1", "B2", "beam1"] { _ = report(label, 1, :clear) }

      expect submit(:reset(1)).outcome == :refused(:recovering)
    },
    () => run(settings, began),
  )
}

// Nothing reaches the supervisor in a flood of junk. The limit falls between two of its looks.
test "the line trips as soon as the sensors' port has been behind too long, though nothing arrives" {
  supervise_alone(() => {
    _ = tasks.sleep(100ms)
    caught_up = Clock.monotonic()
    Backlog.note_catch_up(:sensors, caught_up)
    for _ in 0..30 {
      _ = tasks.sleep(100ms)
      Backlog.note_catch_up(:panel, Clock.monotonic())
    }

    expect 2s < Log.last_trip - caught_up <= 2s + 1ms
  })
}

test "steady polling doesn't hold off the end of muting" {
  simulate(() => supervise(() => {
    enter()
    for number in 0..10 {
      _ = tasks.sleep(400ms)
      _ = submit(:status(number))
    }

    expect Log.cycles == 1 and Log.trips == 2
  }))
}

// The limit falls between two of the supervisor's looks for a hold-up. Timers go by milliseconds.
test "the line trips as soon as a sensor is silent, while the others beat and the panel resets" {
  simulate(() => supervise(700ms, () => {
    last_sign = Clock.monotonic()
    always(
      () => Log.is_tripped or Clock.monotonic() - last_sign <= 700ms + 1ms,
      () => {
        _ = tasks.map(["A1", "A2", "B1", "B2", "beam1", "panel"], caller => {
          for number in 2..6 {
            _ = tasks.sleep(300ms)
            _ = match caller {
              "panel" => submit(:reset(number))
              "beam1" => report(caller, 1, :clear)  // It's stuck on its number.
              else => report(caller, number, :clear)
            }
          }
        })
      },
    )

    expect Log.trips == 2 and 700ms < Log.last_trip - last_sign <= 700ms + 1ms
    expect submit(:sensors(1)).attention == [Attention { sensor: :beam(1), problem: :silent }]
  }))
}

test "of several forgets of one beam that arrive at once, just one is logged" {
  simulate(() => supervise(() => {
    _ = report("beam9", 1, :clear)
    _ = tasks.map([2, 2, 3], number => submit(:forget(number, :beam(9))))
    expect Log.forgotten_beams == 1 and not Log.is_tripped
  }))
}

test "a beam that breaks while the panel forgets it and resets leaves the line tripped" {
  simulate(() => supervise(() => {
    _ = report("beam9", 1, :clear)
    _ = tasks.all(
      () => report("beam9", 2, :broken),
      () => report("beam9", 1, :clear),  // a late copy
      () => {
        _ = submit(:forget(2, :beam(9)))
        submit(:reset(3))
      },
    )

    expect submit(:reset(4)).phase == :tripped(:beam_broken(:beam(9)))
    expect Log.trips == 2
  }))
}

test "an unreadable break trips the line once, wherever it falls among a pallet's reports" {
  simulate(() => supervise(() => {
    _ = tasks.all(enter, () => {
      for _ in 0..2 {
        expect mailbox.call(Requests, :unreadable_break).phase == :tripped(:unreadable)
      }
    })

    expect Log.trips == 2 and Log.is_tripped
  }))
}

test "of several beams that break at once during a trip, just one is logged as an entry" {
  simulate(() => supervise(() => {
    _ = report("B1", 2, :broken)
    _ = tasks.map(["beam1", "beam1", "beam2", "beam3"], label => report(label, 2, :broken))
    expect Log.entries == 1
  }))
}

// The line as the replies tell it, with no help from the log.
shared port Replies = HeardReplies { note_poll, note_person, note_pallet, polled_after, is_safe }

type HeardReplies {
  state: Text = "tripped",  // what the controller heard last
  asked_at: MonotonicTime = MonotonicTime.distant_past(),
  person_since: MonotonicTime? = none,  // when a beam got a reply to a break that still lasts
  pallet_since: MonotonicTime? = none,  // when B2 got a reply to its break
}

fn HeardReplies.note_poll(edit self, asked_at: MonotonicTime, state: Str) {
  @asked_at = asked_at
  @state = state
}

fn HeardReplies.note_person(edit self, since: MonotonicTime?) { @person_since = since }
fn HeardReplies.note_pallet(edit self, since: MonotonicTime) { @pallet_since = since }

// Returns what the controller heard last, if it asked after that time.
fn HeardReplies.polled_after(self, time: MonotonicTime) -> Text? {
  if @asked_at > time { @state } else { none }
}

fn HeardReplies.is_safe(self) -> Bool {
  if @person_since is some(since) and @polled_after(since) == "guarding" { return false }
  not (@pallet_since is some(since) and @polled_after(since + settings.max_muting) == "muted")
}

fn is_controller_told_of_trip() -> Bool {
  not Log.is_tripped or Replies.polled_after(Log.last_trip) is none | some("tripped")
}

const sensor_port: net.Port = 7000
const panel_port: net.Port = 7001

// Resends the datagram until it gets a reply, as a sensor does, and returns the state in that.
// Returns none if the network stays down, which is safe, since the controller stops on silence.
fn ask(port: net.Port, datagram: Str) -> Text? {
  for _ in 0..5 {
    :ok(socket) = Udp.connect("127.0.0.1", port) else continue
    _ = Udp.write(socket, datagram)
    var reply = List<u8>()
    if tasks.limit_waits(50ms, () => Udp.receive(socket, edit reply, 512)) is :ok(_, _) {
      return reply.utf8_lossy().words().get(3) else panic("the reply has no state")
    }
  }

  none
}

// Simulates `clients` and both listeners, on a network that loses, repeats and reorders datagrams.
fn simulate_over_udp(clients: fn()) {
  fake_net.Network.set_faults(fake_net.Faults {
    losses_per_1000: 100,
    duplicates_per_1000: 100,
    min_datagram_delay_ms: 1,
    max_datagram_delay_ms: 20,
  })

  sensor_socket = net.listen_udp("127.0.0.1", sensor_port)
  panel_socket = net.listen_udp("127.0.0.1", panel_port)
  simulate(() => supervise_alone(() => tasks.cancel_when(clients, () => {
    _ = tasks.all(
      () => listeners.serve(:sensors, sensor_socket, settings),
      () => listeners.serve(:panel, panel_socket, settings),
    )
  })))
}

fn move_pallet() {
  for label in ["A1", "A2", "B1"] { _ = ask(sensor_port, "{label} 2 broken") }

  if ask(sensor_port, "B2 2 broken") is not none { Replies.note_pallet(Clock.monotonic()) }
  pause()
  for label in ["A1", "A2", "B1", "B2"] { _ = ask(sensor_port, "{label} 3 clear") }
}

fn move_person() {
  pause()
  if ask(sensor_port, "beam1 2 broken") is some(state) {
    expect state is "muted" | "tripped"
    Replies.note_person(Clock.monotonic())
  }

  pause()
  Replies.note_person(none)
  _ = ask(sensor_port, "beam1 3 clear")
}

fn press_reset() {
  for number in 2..4 {
    pause()
    _ = ask(panel_port, "reset {number}")
  }
}

fn poll_status() {
  for number in 0..20 {
    asked_at = Clock.monotonic()
    if ask(sensor_port, "status {number}") is some(state) { Replies.note_poll(asked_at, state) }
    _ = tasks.sleep(400ms)
  }
}

test "on a lossy network, the controller never hears that the line may run when it mustn't"
    with fake_net, Replies = HeardReplies {} {
  simulate_over_udp(() => {
    always(
      () => Replies.is_safe() and is_controller_told_of_trip(),
      () => {
        _ = tasks.all(move_pallet, move_person, press_reset, poll_status)
      },
    )
  })
}
