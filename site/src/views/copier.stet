// A test can't make the browser refuse to copy, so copying goes through a port that it can replace.
pub port Copier {
  write(text: Str) within 1m -> copied | refused
}

pub data ClipboardCopier {}

pub ClipboardCopier is Copier {
  fn write(self, text: Str) -> Copier.write {
    if await Clipboard.write(text) { :copied } else { :refused }
  }
}
