// The list of sites that have room. `act_at_site` keeps it up to date, so `sites` only reads it.
part of hall

const max_listed_sites = 20

fn Hall.site_list(self) -> Text {
  if @open_sites.size() == 0 {
    return "No site is waiting for builders. Open one, as in: join pagoda"
  }

  listed = @open_sites.first_lines(max_listed_sites).join("\n")
  unlisted = @open_sites.size() - max_listed_sites
  if unlisted > 0 { "{listed}\nand {unlisted} more" } else { listed }
}

// Returns the line that `sites` shows for a site, if it has room.
fn listing_of(site_name: Name, site: Site) -> Text? {
  if site.has_room() { "{site_name}: {site.roster()}" } else { none }
}
