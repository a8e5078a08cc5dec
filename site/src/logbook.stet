// The covers that have been leak tested in this browser. Only their records are kept.
import fields
import json { Json }
import storage
import extra/data_table
import ./assembly { Assembly }
import ./record_text
import ./result_badge { ResultBadge }
import ./seal
import ./units { kilonewtons }

const storage_key = "logbook"
const most_entries = 20

data Entry { record: Text, cover: Text, clicks: Int, weakest: Int, is_sealed: Bool }
Entry is fields.Fields

// The newest is first.
data Saved { records: List<Text> = [] }
Saved is Json

live saved = storage.slot(storage_key, Saved {})

pub fn add(job: Assembly) {
  record = record_text.write(job)
  @saved.change(it => {
    it.records.retain(other => record_text.read(other) != job)
    it.records.insert(0, record)
    if it.records.size > most_entries { it.records.truncate(most_entries) }
  })
}

// This asks the browser, since the slot goes on showing an entry that it couldn't save.
pub fn has_stored(job: Assembly) -> Bool {
  stored = json.try_decode<Saved>(Storage.get(:local, storage_key) else "") else return false
  stored.records.any(record => record_text.read(record) == job)
}

fn entry_for(record: Str) -> Entry? {
  job = try record_text.read(record)
  Entry {
    record: record_text.write(job),
    cover: job.part.cover.title,
    clicks: job.click_count(),
    weakest: seal.weakest_force(job.joint),
    is_sealed: seal.is_sealed(job.joint),
  }
}

pub view Logbook() {
  live entries = @saved.value.records.filter_map(record => entry_for(record))
  live columns = [
    data_table.column("cover", "Cover"),
    data_table.column("is_sealed", "Result"),
    data_table.column("clicks", "Clicks"),
    data_table.column("weakest", "Weakest spot"),
    data_table.column("record", "Replay", sortable: false),
  ]
  live table = data_table.table(@entries, entry => entry.record, @columns)

  if not @entries.is_empty() {
    <section class="logbook">
      <h2>"Your latest leak tests"</h2>
      <data_table.Table table={@table} label="Your latest leak tests">
        view cell(entry, field) {
          match field {
            "is_sealed" => <ResultBadge is_sealed={entry.is_sealed}/>
            "weakest" => "{kilonewtons(entry.weakest)} kN"
            "record" => <a href="#{entry.record}">"Debrief"</a>
            else => "{@table.cell_text(entry, field)}"
          }
        }
      </data_table.Table>
    </section>
  }
}
