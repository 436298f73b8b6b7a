// The atlas's table of fish and water, round by round.
import fields
import extra/data_table
import ../rules/game { Game }
import ../words/nations { Opponent }

data Entry {
  round: Int,
  west_haul: Int,
  east_haul: Int,
  disputed: Int,
  west_area: F64,
  east_area: F64,
}

Entry is fields.Fields

fn entries(game: Game) -> List<Entry> {
  List.filled_by(game.rounds.size, i => {
    sea = game.rounds[i]
    Entry {
      round: i + 1,
      west_haul: sea.haul(:west),
      east_haul: sea.haul(:east),
      disputed: sea.fish(:disputed),
      west_area: sea.west.area(),
      east_area: sea.east.area(),
    }
  })
}

pub view Ledger(game: Game, opponent: Opponent) {
  live east = opponent.short_name(:east)
  live columns = [
    data_table.column("round", "Round", numeric: true),
    data_table.column("west_haul", "Republic’s haul", numeric: true),
    data_table.column("east_haul", "{@east}’s haul", numeric: true),
    data_table.column("disputed", "Fish in dispute", numeric: true),
    data_table.column("west_area", "Republic’s waters", numeric: true),
    data_table.column("east_area", "{@east}’s waters", numeric: true),
  ]
  live table = data_table.table(entries(game), entry => "{entry.round}", @columns)

  <div class="ledger">
    <data_table.Table table={@table} label="The fisheries, round by round">
      view cell(entry, field) {
        match field {
          "west_area" => "{entry.west_area.to_fixed(1)}"
          "east_area" => "{entry.east_area.to_fixed(1)}"
          else => "{@table.cell_text(entry, field)}"
        }
      }
    </data_table.Table>
    <p>"Waters are in square leagues, and include whatever was in dispute."</p>
  </div>
}
