import ./board { Board }
import ./status { Status }

view Page() {
  <main class="dark" style.width="860px"><Board/><Status/></main>
}
