expect stage_of(:open, []) == :unanswered
expect stage_of(:open, [some(:failed), some(:partly)]) == :not_working
expect stage_of(:open, [some(:failed), none]) == :to_try
expect stage_of(:open, [none, some(:worked)]) == :to_accept
expect stage_of(:accepted("1"), [some(:worked), none]) == :accepted
expect stage_of(:withdrawn("ann"), [some(:worked)]) == :withdrawn
