import ../balance { Balance }

pub view BalanceLine(balance: Balance, ...dl) {
  <dl class="balance" ...>
    <Term name="Pressed" liters={balance.pressed}/>
    <Term name="Bottled" liters={balance.bottled}/>
    <Term name="Lost" liters={balance.lost}/>
    <Term name="In the cellar" liters={balance.in_cellar}/>
  </dl>
}

view Term(name: Str, liters: Int) {
  <div><dt>{name}</dt><dd>"{liters.with_commas()} L"</dd></div>
}
