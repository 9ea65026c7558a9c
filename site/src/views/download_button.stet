import browser
import icons { Icon }

// The caller makes the file when it's asked for, and passes it to `download`.
pub view DownloadButton(label: Str, on.click) {
  <button class="primary" on.click={on.click()}><Icon name={icons.download}/>{label}</button>
}

pub fn download(name: Str, text: Str) { Files.download(File([text], name)) }
