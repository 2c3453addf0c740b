// The screens where a customer describes a quilt.
import editing { Draft }
import router
import time { Date }
import ../../share/dates
import ../../share/quilt { Block, Color, Details, Style }
import ../../src/account
import ../../src/quilts
import ./layout { Field, Shell }
import ./quilt_picture { BlockPicture }

view NewQuilt() at "/quilts/new" in Shell {
  live me = await Server.account.me()
  var draft = Draft<Details>.blank()

  <title>"Add a quilt"</title>
  <h1>"Add a quilt"</h1>
  <form
    class="card quilt-form"
    edits={edit @draft}
    key={1}
    on.submit={
      id = await Server.quilts.add(form)
      router.push("/quilts/{id}")
    }
  >
    <DetailFields draft={edit @draft}/>
    <WantedField label="When do you need it?" today={@me.today}/>
    <div class="tight">
      <DropOffField label="Drop-off day, if you're booking ahead" today={@me.today}/>
      <small class="muted">
        "Still piecing? Name the day by which you'll bring the top, and the quilter will estimate it from your description."
      </small>
    </div>
    <footer>
      <button type="button" on.click={router.push("/")}>"Cancel"</button>
      <button class="primary">"Add this quilt"</button>
    </footer>
  </form>
}

view EditQuilt(id: Text) at "/quilts/{id}/edit" in Shell {
  live page = await Server.quilts.one(id)
  var draft = Draft.of(@page.quilt.details)

  <title>"Change the description"</title>
  <h1>"Change the description"</h1>
  <form
    class="card quilt-form"
    edits={edit @draft}
    key={id}
    on.submit={
      await Server.quilts.describe(id, form)
      router.push("/quilts/{id}")
    }
  >
    <DetailFields draft={edit @draft}/>
    <footer>
      <button type="button" on.click={router.push("/quilts/{id}")}>"Cancel"</button>
      <button class="primary">"Save"</button>
    </footer>
  </form>
}

pub view WantedField(label: Str, today: Date, ...input) {
  <Field
    label={label}
    name="wanted"
    type="date"
    min="{dates.first_to_ask_for(today)}"
    max="{dates.last_to_ask_for(today)}"
    required
    ...
  />
}

pub view DropOffField(label: Str, today: Date, ...input) {
  <Field label={label} name="drop_off" type="date" min="{today}" .../>
}

view DetailFields(edit draft: Draft<Details>) {
  <Field label="Name of the quilt" value={edit @draft.title} required autocomplete="off"/>
  <div class="pair">
    <Field label="Width in inches" inputmode="numeric" value={edit @draft.width} required/>
    <Field label="Length in inches" inputmode="numeric" value={edit @draft.length} required/>
  </div>
  <fieldset class="choices styles">
    <legend>"How should it be quilted?"</legend>
    for style in Style.all {
      <label>
        <input type="radio" value={style.name} checked={edit @draft.style}/>
        <span>{style.label} <small>{style.hint}</small></span>
      </label>
    }
  </fieldset>
  <PictureFields draft={edit @draft}/>
  <div>
    <label>
      "Notes for the quilter"
      <textarea
        value={edit @draft.notes}
        placeholder="The occasion, thread color, batting, or a pattern you have in mind"
      ></textarea>
    </label>
  </div>
}

view PictureFields(edit draft: Draft<Details>) {
  <fieldset class="choices swatches">
    <legend>"Which block is most like yours?"</legend>
    for block in Block.all {
      <label>
        <input type="radio" class="sr-only" value={block.name} checked={edit @draft.block}/>
        <BlockPicture block={block} color={@draft.color.value() else :indigo}/>
        {block.label}
      </label>
    }
  </fieldset>
  <fieldset class="choices swatches">
    <legend>"And which color?"</legend>
    for color in Color.all {
      <label>
        <input type="radio" class="sr-only" value={color.name} checked={edit @draft.color}/>
        <BlockPicture block={@draft.block.value() else :star} color={color}/>
        {color.label}
      </label>
    }
  </fieldset>
}
