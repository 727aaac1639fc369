// A winery's dashboard, which follows each plot's grapes through the cellar and into bottles.
import site
import widgets/tooltips { Tooltips }
import ./balance { Balance }
import ./bench
import ./open_book
import ./replay
import ./selection
import ./views/balance_line { BalanceLine }
import ./views/bench_sheet { BenchSheet }
import ./views/book_editor { BookEditor }
import ./views/entries { Entries }
import ./views/inspector { Inspector }
import ./views/journey { Journey }
import ./views/league { League }
import ./views/rack { Rack }
import ./views/timeline { Timeline }
import ./views/vessels { Vessels }
import ./views/vineyard { Vineyard }

const config = site.Config { base: "./" }

view Page() {
  <div class="page" on.keydown.escape={selection.clear()}>
    <header class="masthead">
      <hgroup>
        <h1>"From Vineyard to Bottle"</h1>
        <p>"Click a wine to see its sources, or a plot to see what it earned."</p>
      </hgroup>
      <BalanceLine id="estate-balance" balance={Balance.of(replay.now.after)}/>
      <BookEditor/>
      if open_book.is_unsaved {
        <p id="unsaved" class="alert danger" role="alert">
          "This book couldn't be saved in your browser, and will be lost when you leave. "
          "You can copy its text from the editor, or click “Use this book” there to try again."
        </p>
      }
      if open_book.is_broken {
        <p class="alert warning" role="alert">
          "Your saved book can't be replayed, so this is the family's."
        </p>
      }
    </header>
    <main class="dashboard">
      <div class="grounds"><Vineyard/><Vessels/></div>
      <Rack/>
      <Inspector/>
      if bench.trial is some(trial) { <BenchSheet trial={trial}/> }
      <Journey/>
      <League/>
      <Entries/>
    </main>
    <Timeline/>
    <Tooltips/>
  </div>
}
