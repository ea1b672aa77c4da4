import ./pen
import ./sheet_view { Sheet }

view Page() {
  <main on.keydown.escape={pen.abandon()}>
    <Sheet/>
  </main>
}
