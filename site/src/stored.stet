// Where the browser keeps the design. Only saving.stet writes it.
import json
import page
import ./design { Design }

pub const key = "design"

// This is the one area that outlasts a crash of the browser.
pub const area = page.StorageArea.unsent

// What any tab saved last. It's none if storage is empty or damaged.
pub fn newest_design() -> Design? { design_in(area) }

// Earlier releases saved the design in :local.
pub fn opening_design() -> Design { newest_design() else design_in(:local) else Design {} }

fn design_in(place: page.StorageArea) -> Design? {
  json.try_decode<Design>(try Storage.get(place, key))
}
