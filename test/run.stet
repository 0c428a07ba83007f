// Runs the built server, with real sockets and files. It starts in an empty folder, with the
// program's path in PROGRAM, a free port in PORT, and its address in URL.
import exec
import json { Json }
import settings
import unix
import web

data Login is Json { name: Text, password: Text }
data Session is Json { token: Text }
data Saved is Json { id: Text }

// Starts the server, and waits until it says that it's ready.
fn start() -> exec.Child {
  program = settings.program("PROGRAM") else panic("PROGRAM isn't set")
  options = exec.Start {
    output: :pipe,
    error: :inherit,
    overrides: exec.any_environment(),
    settings: [
      exec.EnvVar { name: "OFFICE_NAME", value: "office" },
      exec.EnvVar { name: "OFFICE_PASSWORD", value: "a long password" },
    ],
  }

  :started(server) = exec.start(program, options) else panic("the server didn't start")
  if Exec.stream(server, :output)?.next() is none { panic("the server didn't start") }
  server
}

fn log_in(name: Str) -> web.Client {
  url = settings.url("URL") else panic("URL isn't set")
  var client = web.Client { site: web.site(url) }
  login = json.encode(Login { name, password: "a long password" })
  client.auth = web.bearer_from_secret(client.post_json<Session>("/login", login).token, url)
  client
}

fn main() {
  var server = start()
  office = log_in("office")

  // The session is really on the disk.
  _ = exec.stop(server, :kill, 0s)
  server = start()
  spot = `{"name":"Oshodi","area":"ikeja","latitude":6.5555,"longitude":3.3436}`
  _ = office.post_json<Saved>("/spots", spot)

  // On Windows, :term is a kill.
  stopped = exec.stop(server, :term, 10s)
  if stopped is not :exited(0) and Process.system() is not :windows {
    panic("the server didn't stop cleanly")
  }
}
