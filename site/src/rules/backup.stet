// A whole daybook as a file.
import json { Json }
import ./log { Entry, Log }
import ./network { Network }

// Neither field has a default, so some other JSON file isn't taken for an empty daybook.
data Saved { network: Network, entries: List<Entry> }
Saved is Json { is_saved = true }

pub fn write_backup(log: Log, network: Network) -> Text {
  json.encode(Saved { network, entries: log.timeline() })
}

pub data Backup { log: Log, network: Network, broken_links: Int }

// It's none if the text isn't a backup, or if it gives two delays one id, which would lose one.
pub fn read_backup(text: Str) -> Backup? {
  saved = try json.try_decode<Saved>(text)
  log = Log.of(saved.entries)
  if log.entries.size != saved.entries.size { return none }
  Backup {
    log,
    network: saved.network,
    broken_links: count_links(saved.entries) - count_links(log.entries.values()),
  }
}

fn count_links(entries: [Entry]) -> Int { entries.sum(entry => entry.causes.size) }
