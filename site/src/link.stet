// A link names a sea and a water, as in /?sea=3&water=reef, so a friend gets the same dice.
import browser
import router
import ./rules/sea { Sea }
import ./rules/water { Water }

pub data Link { sea: Sea, water: Water }

// The link in this tab's address. Without a valid sea there's none, whatever the water.
pub fn current() -> Link? {
  sea = try Sea.of(try (try router.query("sea")).to_int())
  Link { sea, water: Water.from_name(router.query("water") else "") else :open_sea }
}

pub fn Link.address(self) -> Text {
  water = if @water == :open_sea { "" } else { "&water={@water.name}" }
  "{window.location.origin}/?sea={@sea}{water}"
}

// Takes the link out of this tab's address, since a reload would go back to its sea.
pub fn forget() { router.replace("/") }
