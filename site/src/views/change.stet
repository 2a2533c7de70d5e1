// A gain or a loss of fat, with its sign and its color.
import ../words

pub view Change(amount: Int) {
  <b class.gain={amount > 0} class.loss={amount < 0}>{words.signed(amount)}</b>
}
