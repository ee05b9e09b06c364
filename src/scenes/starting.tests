// Starting the server.
import io
import server/scenarios { run_command, start }
import ../main

with scenarios

// A scene starts with the usual data folder already made, so this names another.
test "a token can't be both staff's and a gateway's, and that's found before any data is made" {
  (staff, gateway) = ("staff-token-0123456789", "gateway-token-0123456789")
  settings: List<Text> = ["DATA=new", "STAFF_TOKENS=sam:{staff}", "GATEWAY_TOKENS=edge:{gateway}"]
  scenarios.run(main.main, autostart: false, settings: settings.map(text => text[..]), () => {
    ended = run_command("GATEWAY_TOKENS=edge:{staff}")
    expect ended.exit_code == 2 and ended.stderr.contains("GATEWAY_TOKENS")
    expect not io.exists("new")

    start([])
    expect io.exists("new")
  })
}
