// The `sheet` command, which prints or saves one page.
import io
import ../command_line { Seed, SheetOptions }
import ../maker
import ../picture { Paper, Side }

const default_level = 3

pub fn make(options: SheetOptions, seed: Seed, paper: Paper) {
  side: Side = if options.key { :key } else { :sheet }
  page = picture.draw(maker.make(options.level else default_level, seed), seed, side, paper)
  io.save_or_print(options.out?.path(), add => add(page))
}
