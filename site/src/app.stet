import site
import ./views/board { Board }

const config = site.Config { base: "./" }

view Page() {
  <main>
    <Board/>
  </main>
}
