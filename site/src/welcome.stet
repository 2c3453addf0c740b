// What a visitor sees: what the app is for, beside the form to sign in.
import ../../share/quilt { Block, Color }
import ./quilt_picture { BlockPicture }
import ./sign_in { SignInForm }

pub view Welcome() {
  <main class="welcome">
    <div class="stack">
      <div class="sampler">
        for place in 0..12 {
          <BlockPicture
            block={Block.all[(place + place / 6 * 3) % 6]}
            color={Color.all[(place + place / 6 * 2) % 6]}
          />
        }
      </div>
      <h1>"Quilted by the Wedding"</h1>
      <p class="lead">"A finish date for your quilt that you can plan a wedding around."</p>
      <ol>
        <li>"Tell us about your top, and when you need it."</li>
        <li>"Bring it in, and the quilter estimates the hours."</li>
        <li>"Accept a date that fits. Nobody else's rush can push it back."</li>
      </ol>
    </div>
    <SignInForm/>
  </main>
}
