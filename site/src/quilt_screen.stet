// One quilt, whether it's on the frame or in the gallery.
import locale
import widgets/toasts
import ../../share/history { patterns_of }
import ../../src/account
import ../../src/quilts { ShownQuilt, ShownSketch }
import ../../src/sewing
import ./curator_tools { CuratorTools }
import ./exhibit { Exhibit }
import ./layout { Shell }
import ./sew_the_rest { Offer, offer_for, SewTheRestDialog }
import ./workroom { Workroom }

view QuiltScreen(id: Text) at "/quilts/{id}" in Shell {
  live quilt = await Server.quilts.one(id)
  live basket = await Server.sewing.basket(id)
  live may_manage = await Server.quilts.may_manage(id)
  live my_id = await Server.account.my_id()

  // This is kept here, so that the question stays even if the quilt is bound meanwhile.
  var offer: Offer? = none

  fn offer_the_rest(sketch: ShownSketch) {
    @offer = offer_for(@quilt, sketch, @basket.left, @my_id)
    if @offer is none {
      toasts.show("You've sewn all of today's patches into this quilt. Come back tomorrow.")
    }
  }

  <title>{@quilt.title}</title>
  <header>
    <hgroup>
      <h1>{@quilt.title}</h1>
      <p>"Started by {@quilt.curator} on {locale.moment_date(@quilt.started_at)}"</p>
    </hgroup>
    <Totals quilt={@quilt}/>
    if @may_manage and @quilt.label is none { <CuratorTools quilt={@quilt}/> }
  </header>
  match @quilt.label {
    none => <Workroom
      key={id}
      quilt={@quilt}
      basket={@basket}
      my_id={@my_id}
      on.sew_the_rest={offer_the_rest(value)}
    />
    some(label) => <Exhibit key={id} quilt={@quilt} label={label}/>
  }
  if @offer is some(offer) {
    <SewTheRestDialog quilt_id={id} offer={offer} my_id={@my_id} on.close={@offer = none}/>
  }
}

view Totals(quilt: ShownQuilt) {
  live patterns = patterns_of(quilt.history)

  <dl class="totals">
    <div><dt>"Patches"</dt><dd>"{quilt.history.size} of {quilt.plan.space_count()}"</dd></div>
    <div><dt>"Patterns"</dt><dd>{@patterns.size.with_commas()}</dd></div>
    <div><dt>"Points"</dt><dd>{@patterns.sum(it => it.points()).with_commas()}</dd></div>
  </dl>
}
