import json
import test_tabs { BrowserTab, open_blank_tab }
import ../rules/document { Document }
import ../rules/fixtures { hamlet }
import ../rules/museum { Museum }

pub fn open_museum(museum: Museum) -> BrowserTab {
  tab = open_blank_tab()
  tab.store(:local, "museum", json.encode(Document { museum }))
  tab.visit("/")
  tab
}

pub fn open_hamlet() -> BrowserTab { open_museum(hamlet()) }
