// The whole atlas on one sheet, to save as a picture.
import browser
import ../rules/game { Game }
import ../voyage { Consultation }
import ../words/admissions { admissions }
import ../words/history
import ../words/nations { Opponent }
import ./ink { Pen, stroke, write }
import ./layout { Spot }
import ./plates

const edge = 70.0
const plates_across = 4
const plate_scale = 0.56
const column_width = layout.width * plate_scale + 20.0
const row_height = layout.height * plate_scale + 90.0
const plates_top = edge + layout.height + 40.0
const width = 2.0 * edge + F64(plates_across) * column_width
const height = plates_top + 3.0 * row_height + edge

pub fn draw(game: Game, opponent: Opponent, consulted: [Consultation]) -> HTMLCanvasElement? {
  claim result is none or write(text: history.verdict(game, opponent)) called
  claim result is none or every admission in admissions(consulted, opponent) {
    write(text: admission.sentence(opponent)) called
  }

  claim result is none or plates.paint_round.calls.size == game.rounds.size
  claim before plates.paint_round(_, start, end) {
    round = plates.paint_round.calls.size
    round < game.rounds.size and start == game.turns[2 * round].before and end == game.rounds[round]
  }

  claim result is none or every plate in history.plates(game, opponent) {
    write(text: "{plate.numeral}. {plate.title}") called
  }

  claim before plates.paint_ages(_, seas, _) { seas == game.ages() }

  canvas = document.create_element("canvas")
  canvas.width = width
  canvas.height = height
  pen = try canvas.get_context("2d")
  paint_sheet(pen)
  paint_title(pen, game, opponent, consulted)
  inset(pen, Spot { x: width - edge - layout.width, y: edge }, 1.0, () => {
    plates.paint_ages(pen, game.ages(), F64(game.rounds.size))
  })

  for i, plate in history.plates(game, opponent) {
    x = edge + 10.0 + column_width * F64(i % plates_across)
    y = plates_top + row_height * F64(i / plates_across)
    inset(pen, Spot { x, y }, plate_scale, () => plates.paint_round(pen, plate.before, plate.sea))
    below = Spot { x: x + layout.width * plate_scale / 2.0, y: y + row_height - 62.0 }
    write(pen, "{plate.numeral}. {plate.title}", below, "bold 24px", ink.black)
  }

  canvas
}

// Paints a chart with its top left corner at a spot, and keeps it inside its own frame.
fn inset(pen: Pen, corner: Spot, scale: F64, paint_chart: fn()) {
  pen.save()
  pen.translate(corner.x, corner.y)
  pen.scale(scale, scale)
  pen.begin_path()
  pen.rect(0, 0, layout.width, layout.height)
  pen.clip()
  paint_chart()
  pen.restore()
}

fn paint_sheet(pen: Pen) {
  pen.fill_style = ink.paper
  pen.fill_rect(0, 0, width, height)
  for (gap, thickness) in [(22.0, 5.0), (32.0, 1.5)] {
    pen.begin_path()
    pen.rect(gap, gap, width - 2.0 * gap, height - 2.0 * gap)
    stroke(pen, ink.black, thickness)
  }
}

fn paint_title(pen: Pen, game: Game, opponent: Opponent, consulted: [Consultation]) {
  x = (width - layout.width) / 2.0
  powers = "of the {opponent.full_name(:west)} and the {opponent.full_name(:east)}"
  write(pen, "A  N E W  A N D  A C C U R A T E", Spot { x, y: 230.0 }, "bold 36px", ink.black)
  write(pen, "A T L A S", Spot { x, y: 365.0 }, "bold 170px", "#8c2a1b")
  write(pen, powers, Spot { x, y: 490.0 }, "italic 36px", ink.black)
  write(pen, history.verdict(game, opponent), Spot { x, y: 620.0 }, "bold 36px", ink.black)
  for i, admission in admissions(consulted, opponent) {
    line = Spot { x, y: 685.0 + 40.0 * F64(i) }
    write(pen, admission.sentence(opponent), line, "26px", ink.black)
  }
}
