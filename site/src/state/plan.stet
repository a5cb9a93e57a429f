// The advice. It's worked out in the evening, and each card's route stands through the next day.
import ../rules/advice { Outlook, outlook_for }
import ./session

live latest_outlook = session.latest_evening.map(outlook_for)

pub live outlook: Outlook? = if session.current.phase is :evening { @latest_outlook } else { none }
pub live routes = @latest_outlook?.routes else []
