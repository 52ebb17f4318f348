// Starts the server for a scene, which is a test that runs the real main on a simulated network and
// clock. The scenes are in src/scenes/, with a file for each subject.
import server/scenarios { wait }

const host = "127.0.0.1"
const arguments: List<Text> = ["--listen", "{host}:{scenarios.port}"]

pub fn with_server(scene: fn()) { with_program(main, scene) }

// The real server has room for as many clients as fit in memory, and a scene's memory has no limit.
pub fn with_room_for_one(scene: fn()) { with_program(serve_one_client, scene) }

// For a scene that sends the server other signals than SIGTERM.
pub fn with_process(scene: fn(scenarios.HostProcess)) {
  scenarios.run(main, autostart: false, () => {
    server = scenarios.start_command(arguments.join(" "))
    wait(1s)
    scene(server)
  })
}

fn with_program(program: concurrent fn() -> u8, scene: fn()) {
  scenarios.run(program, settings: arguments.map(word => word[..]), scene)
}

fn serve_one_client() -> u8 {
  _ = listener.serve(
    host,
    scenarios.port,
    listener.Options { ..lifetime.options, max_connections: 1 },
    _ => {},
    connection => talk.handle_connection(edit connection),
    lifetime.send_goodbye,
  )
  0
}
