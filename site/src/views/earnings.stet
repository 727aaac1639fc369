// An account's money, and where its juice went.
import ../account { Account, Outlet, earned_by, liters_of }
import ../cellar { Loss }
import ../figures
import ../selection
import ./balance_line { BalanceLine }

pub view Earnings(account: Account) {
  <dl id="earnings">
    <div><dt>"Earned"</dt><dd>{figures.euros(account.earned())}</dd></div>
    <div data-tip="The cost of growing the juice that has been bottled or lost, and any write-offs">
      <dt>"Cost to grow"</dt>
      <dd>{figures.euros(account.cost)}</dd>
    </div>
    <div class={if account.profit() < 0 { "loss" } else { "gain" }}>
      <dt>
        if account.profit() < 0 { "Loss" } else { "Profit" }
      </dt>
      <dd>{figures.profit(account.profit())}</dd>
    </div>
  </dl>
}

pub view Destinations(account: Account) {
  live pressed = account.pressed.total()
  live balance = account.balance()

  <figure id="destinations">
    <figcaption>"Where its juice went"</figcaption>
    <BalanceLine id="origin-balance" class="sum" balance={@balance}/>

    // With only write-offs, there's no juice for a bar to be a share of.
    if @pressed > 0.0 {
      for outlet in account.outlets() { <Wine outlet={outlet} pressed={@pressed}/> }
      <details class="lost">
        <summary class="line">
          <Line name="Lost" liters={account.lost()} pressed={@pressed} rounded={@balance.lost}/>
        </summary>
        for loss in Loss.all {
          liters = account.losses.get(loss)?.total() else 0.0
          <div class="line part"><Line name={loss.label} liters={liters} pressed={@pressed}/></div>
        }
      </details>
      <div class="line in-cellar">
        <Line
          name="In the cellar"
          liters={account.in_cellar.total()}
          pressed={@pressed}
          rounded={@balance.in_cellar}
        />
      </div>
    }
  </figure>
}

view Wine(outlet: Outlet, pressed: F64) {
  <details>
    <summary class="line">
      <Line
        name={outlet.name}
        liters={liters_of(outlet.sales)}
        pressed={pressed}
        earned={figures.euros(earned_by(outlet.sales))}
      />
    </summary>
    for sale in outlet.sales {
      <button class="plain line part" on.click={selection.toggle(:wine(sale.step))}>
        <Line
          name={sale.title}
          liters={sale.liters}
          pressed={pressed}
          earned={figures.euros(sale.earned)}
        />
      </button>
    }
  </details>
}

// A line that repeats a figure of the balance writes it as the balance has `rounded` it.
view Line(name: Str, liters: F64, pressed: F64, rounded: Int? = none, earned: Str = "") {
  <span class="name">{name}</span>
  <span class="rail"><i style.width="{(100.0 * liters / pressed).round_to(1)}%"></i></span>
  <small>{figures.liters(rounded.map(it => F64(it)) else liters)}</small>
  <b>{earned}</b>
}
