// The built program exits with 2 for a bad option, and with 1 if it can't listen.
import exec
import ./harness { program, with_server }

fn expect_exit(code: Int, arguments: [Text], complaint: Str = "") {
  result = exec.run(program(arguments), timeout: 10s)
  error = result.error.utf8_lossy()
  if result.status != :exited(code) or not error.contains(complaint) {
    panic("{arguments} ended with {result.status}, and not {code}: {error}")
  }
}

fn main() {
  with_server((port, _) => {
    address = "127.0.0.1:{port}"
    expect_exit(2, ["--listen", address, "--turn-time", "4s"], "must be at least 5s")
    expect_exit(2, [])
    expect_exit(1, ["--listen", address])
  })
}
