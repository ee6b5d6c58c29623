// Why a form was refused, if it was.
pub view Problem(message: Text?) {
  if message is some(text) { <p class="alert danger problem" role="alert">{text}</p> }
}
