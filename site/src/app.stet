// Shares a broadcast mast's yearly cost among its tenants.
import icons { Icon }
import widgets/dialog
import widgets/tabs
import widgets/toasts
import widgets/tooltips
import ./bills_panel { BillsPanel }
import ./complaints_panel { ComplaintsPanel }
import ./costs_panel { CostsPanel }
import ./departure_panel { DeparturePanel }
import ./desk
import ./months_panel { MonthsPanel }
import ./newcomer_panel { NewcomerPanel }
import ./question { Question, QuestionDialog }
import ./saved_panel { SavedPanel }
import ./screen { Tab }
import ./sliders { Sliders }
import ./stage { Stage }
import ./statement_dialog { StatementDialog }
import ./tenant_panel { TenantPanel }
import ./toolbar { Toolbar }
import ./typing
import ./workbook { Workbook }

// No control, on any panel, signs a lease unless the owner was asked about that one and agreed.
claim before Workbook.sign_newcomer(_, quote) { question.ask(Question.sign(quote)) returned true }

// The same goes for ending a lease, for deleting a saved arrangement, and for giving up one that
// isn't saved.
claim before Workbook.end_lease(_, tenant, ending) {
  question.ask(Question.end(tenant)) returned true
    and question.ask_for_ending(tenant) returned some(ending)
}

claim before Workbook.delete_saved(_, saved) { question.ask(Question.delete(saved)) returned true }

claim before Workbook.replace_mast(_, replacement, parting) {
  if parting is :give_up(unsaved) {
    question.ask(Question.replace(unsaved, replacement)) returned true
      and question.ask_for_parting(unsaved, replacement) returned some(parting)
  }
}

// Only `question.ask` knows whether another tab has saved while the owner was deciding.
claim never uses dialog.confirm

view Page() {
  <div class="app" on.keydown={toolbar.press(event)}>
    <header>
      <h1><Icon name={icons.radio_tower}/>"Who Pays for the Mast"</h1>
      <Toolbar/>
    </header>
    <main>
      <Stage/>
      <div class="stack">
        if desk.is_unreadable {
          <p class="alert warning" role="alert">
            "What this browser had saved couldn't be read, so this is the example. If you have a backup, open it from Files."
          </p>
        }
        <Sliders/>
        <Panels/>
      </div>
    </main>
    <QuestionDialog/>
    <toasts.ToastList/>
    <tooltips.Tooltips/>
    <StatementDialog/>
  </div>
}

view Panels() {
  task warn_of_loss {
    run while desk.has_unsaved_change

    await typing.ask_before_leaving()
  }

  <div class="panels" id="panels">
    <tabs.Tabs
      id="panel"
      aria-label="Panels"
      items={Tab.all}
      selected={screen.tab}
      on.select={screen.open(value)}
    >
      view label(tab) { {tab.label} }
    </tabs.Tabs>
    <tabs.Panel id="panel">
      match screen.tab {
        :bills => <BillsPanel/>
        :months => <MonthsPanel/>
        :tenants => <TenantPanel/>
        :costs => <CostsPanel/>
        :complaints => <ComplaintsPanel/>
        :newcomer => <NewcomerPanel/>
        :departure => <DeparturePanel/>
        :saved => <SavedPanel/>
      }
    </tabs.Panel>
  </div>
}
