// One quilt, whether it's on the frame or in the gallery.
import locale
import ../../share/history { patterns_of }
import ../../src/account
import ../../src/quilts { ShownQuilt }
import ../../src/sewing
import ./curator_tools { CuratorTools }
import ./exhibit { Exhibit }
import ./layout { Shell }
import ./workroom { Workroom }

view QuiltScreen(id: Text) at "/quilts/{id}" in Shell {
  live quilt = await Server.quilts.one(id)
  live basket = await Server.sewing.basket(id)
  live may_manage = await Server.quilts.may_manage(id)
  live my_id = await Server.account.my_id()

  <title>{@quilt.title}</title>
  <header>
    <hgroup>
      <h1>{@quilt.title}</h1>
      <p>"Started by {@quilt.curator} on {locale.moment_date(@quilt.started_at)}"</p>
    </hgroup>
    <Totals quilt={@quilt}/>
    if @may_manage and @quilt.label is none { <CuratorTools quilt={@quilt}/> }
  </header>
  match @quilt.label {
    none => <Workroom key={id} quilt={@quilt} basket={@basket} my_id={@my_id}/>
    some(label) => <Exhibit key={id} quilt={@quilt} label={label}/>
  }
}

view Totals(quilt: ShownQuilt) {
  live patterns = patterns_of(quilt.history)

  <dl class="totals">
    <div><dt>"Patches"</dt><dd>"{quilt.history.size} of {quilt.plan.space_count()}"</dd></div>
    <div><dt>"Patterns"</dt><dd>{@patterns.size.with_commas()}</dd></div>
    <div><dt>"Points"</dt><dd>{@patterns.sum(it => it.points()).with_commas()}</dd></div>
  </dl>
}
