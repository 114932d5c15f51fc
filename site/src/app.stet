import ./views/kiln_picture { KilnPicture }

view Page() {
  <div class="game dark">
    <header><h1>"Salt in the Kiln"</h1></header>
    <main><KilnPicture/></main>
  </div>
}
