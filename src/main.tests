// Scenes run the real main on a simulated network, disk and clock.
import server/scenarios
import ./helpers/accounts { joined }  // so that stet eval has it

// Starts the server and runs a scene.
pub fn play(scene: fn()) { play_on([], scene) }

// A data folder that was saved by the release before owners were kept from wearing their bottles'
// shades. helpers/cast.tests says what's in it. No later release could save these rows, so don't
// remake it.
const earlier_disk = embed "earlier_disk/"

pub fn play_on_earlier_data(scene: fn()) { play_on(earlier_disk, scene) }

// One that the last release to allow look-alike names saved, so don't remake this one either. Its
// only account is the admin's, and lookalikes.tests says what's in its catalog.
const lookalikes_disk = embed "lookalikes_disk/"

pub fn play_on_lookalikes(scene: fn()) { play_on(lookalikes_disk, scene) }

fn play_on(files: [(Str, [u8])], scene: fn()) {
  settings: [Str] = [
    "ADMIN_EMAIL=admin@example.com",
    "ADMIN_PASSWORD=a-password",
    "SMTP={scenarios.mail_relay_address("smtp")}",
    "MAIL_FROM=app@example.com",
    "SITE_URL=https://app.example",
  ]

  scenarios.run(main, settings: settings, files: files, scene)
}
