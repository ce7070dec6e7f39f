// Decides who needs a new sheet. The sheets that the band has are from the drill that --since
// names, or else from the older module.
import cli
import ./comparison { Pairing, is_moved, needing_reprints, pairings }
import ./inputs { is_version_in, old_pages, read_drill }
import ./legacy { Level }
import ./old_edition { old_edition }
import ./revision { Reprint, marches_alike, reprints_between }
import ./version { Version }

// Who needs a new sheet, with what the report needs to say why.
pub type ReprintList =
  | against_older(performers: List<Text>, pairings: List<Pairing>)
  | since_printed(List<Reprint>)

pub fn ReprintList.performers(self) -> List<Text> {
  match self {
    :against_older(performers, _) => performers
    :since_printed(reprints) => reprints.map(reprint => reprint.performer)
  }
}

// `listed` has just those of `among` whose sheets have to be replaced by this version's, in order.
pub spec fn are_out_of_date(
  listed: [Text],
  among: [Text],
  since: cli.File?,
  version: Version,
) -> Bool {
  if since is some(file) {
    any Version.new(_, _) returned printed {
      is_version_in(file, version.grid, printed)
        and listed == among.filter(performer => not marches_alike(performer, printed, version))
    }
  } else {
    any old_edition(_, _, _) returned older {
      listed == among.filter(performer => is_moved(performer, older, version.pages))
    }
  }
}

pub fn reprint_list(
  among: [Text],
  since: cli.File?,
  level: Level,
  version: Version,
) -> ReprintList {
  claim if succeeds { are_out_of_date(result.performers(), among, since, version) }
  claim if succeeds and among.all_distinct(performer => performer) {
    result.performers().all_distinct(performer => performer)
  }

  claim if succeeds { (result is :against_older(_, _)) == (since is none) }

  if since is some(file) {
    printed = Version(version.grid, read_drill(file))
    return :since_printed(reprints_between(printed, version, among))
  }

  older = old_pages(level, version)
  all = pairings(older, version.pages)
  listed = needing_reprints(among, all)
  prove every performer in among {
    listed.has(performer) == is_moved(performer, older, version.pages)
  }

  prove listed == among.filter(performer => is_moved(performer, older, version.pages))
  :against_older(listed, all)
}
