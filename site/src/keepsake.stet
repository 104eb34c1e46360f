// Shows a souvenir necklace, and saves it as a picture.
import browser
import icons { Icon }
import ./art/card { card_size, draw_card }
import ./pearls { Pearl, earned_if }
import ./rules/souvenir { Souvenir }
import ./wording

// It's drawn once, so give it a key if its souvenir can change.
pub view Card(souvenir: Souvenir, pixels: Int, ...canvas) {
  <canvas
    class="necklace-card"
    width={pixels}
    height={pixels}
    role="img"
    aria-label={wording.souvenir(souvenir)}
    on.mount={paint(element, souvenir)}
    ...
  ></canvas>
}

fn paint(canvas: HTMLCanvasElement, souvenir: Souvenir) {
  pen = canvas.get_context("2d") else return
  scale = F64(canvas.width) / card_size
  pen.set_transform(scale, 0, 0, scale, 0, 0)
  draw_card(pen, souvenir)
}

// The card at full size, with its pearls and a button to save it. `children` are more buttons.
pub view Keepsake(souvenir: Souvenir, children: view()) {
  <div class="keepsake">
    <Card id="keepsake" souvenir={souvenir} pixels={1200}/>
    <div class="stack">
      <ul class="pearls" aria-label="Pearls">
        <Pearl goal={:finish} state={:earned}/>
        <Pearl goal={:gold} state={earned_if(souvenir.has_all_gold, :missed)}/>
        <Pearl goal={:no_hints} state={earned_if(souvenir.is_unaided, :missed)}/>
      </ul>
      children()
      <button on.click={save_picture(souvenir)}><Icon name={icons.download}/>"Save picture"</button>
    </div>
  </div>
}

fn save_picture(souvenir: Souvenir) {
  file_name = "Necklace from {souvenir.name.title()}.png"
  document.element("canvas#keepsake").to_blob(blob => {
    if blob is some(picture) {
      Files.download(File([picture], file_name, type: "image/png"))
    }
  })
}
