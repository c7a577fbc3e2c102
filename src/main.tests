// Scenes run the real main on a simulated network, disk and clock.
import server/rules
import server/scenarios
import ../share/roles { Role }
import ./account { joined }  // so that stet eval has it

// Starts the server and runs a scene.
pub fn play(scene: fn()) { play_with_files([], scene) }

// Put any settings that the server needs here, as in "LIMIT=5".
pub fn play_with_files(files: [(Str, [u8])], scene: fn()) {
  settings: [Str] = [
    "ADMIN_EMAIL=admin@example.com",
    "ADMIN_PASSWORD=a-password",
    "SMTP={scenarios.mail_relay_address("smtp")}",
    "MAIL_FROM=app@example.com",
    "SITE_URL=https://app.example",
  ]

  scenarios.run(
    main,
    settings: settings,
    files: files,
    other_programs: _ => promote_anyway(),
    scene,
  )
}

// Older builds made a winery staff even if it had open offers, so such accounts still exist.
pub fn promote_as_before(winery_id: Str) {
  scenarios.kill()
  expect scenarios.run_command("WINERY={winery_id}", program: "promote").exit_code == 0
  scenarios.start([])
}

fn promote_anyway() -> u8 {
  id = Env.get("WINERY") else return 1
  with saved_state.Store = database.open(state.store_options) {
    database.change(rules.no_caller(), (_, tx) => {
      members.set_role(edit tx, id, Role.staff.rank(), members.allowed_by_app(), database)
    })
  }

  0
}
