// The page's layout.
import ./stage { Stage }

view Page() {
  <main><Stage/></main>
}
