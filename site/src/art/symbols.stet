// The icon that stands for each deed.
import icons { Icon }
import ../rules/clock
import ../rules/deeds { Deed, Step }

table symbol(deed: Deed) -> icons.Drawing {
  :walk                                 => icons.footprints
  :wait                                 => icons.dot
  :warn_pell or :ask_madame or :ask_gus => icons.message_circle
  :ask_baker or :ask_juno               => icons.message_circle
  :pat_dog                              => icons.paw_print
  :salute_pigeon                        => icons.bird
  :read_project                         => icons.flask_conical
  :make_tea                             => icons.coffee
  :kick_boiler                          => icons.flame
  :rescue_rolls                         => icons.croissant
  :swap_roll                            => icons.dog
  :return_shoe                          => icons.sport_shoe
  :shut_roof_door                       => icons.door_closed
  :take_ladder                          => icons.arrow_up_from_line
  :stand_ladder                         => icons.arrow_down_to_line
  :trade_tea                            => icons.handshake
  :put_clock_back                       => icons.clock_8
  :sign_for_parcel                      => icons.signature
  :eat_roll                             => icons.utensils
}

pub view DeedIcon(deed: Deed) {
  <Icon name={symbol(deed)}/>
}

pub fn caption(step: Step, minute: Int) -> Text { "{clock.time(minute)} {step.describe()}" }

pub view StepCell(step: Step, minute: Int, ...span) {
  live label = caption(step, minute)

  <span
    class="cell"
    class.idle={step.deed.is_idle()}
    role="img"
    aria-label={@label}
    data-tip={@label}
    ...
  >
    <DeedIcon deed={step.deed}/>
  </span>
}
