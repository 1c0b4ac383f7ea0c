"""The members, the question and the advice that most scripts begin with."""
from typing import NamedTuple

from client import joined

LARGEST_LETTER = "\N{SMALL AIRPLANE}"  # This takes four bytes.
PROBLEM = {"title": "Cracked rib", "glider": "Ka 8b", "description": "It split."}
CONTENT = {"text": "Scarf 1:15.", "trades": ["wood"], "source": ""}


class Posted(NamedTuple):
    """Where to find one piece of advice."""

    question_id: str
    id: str

    @property
    def seen(self):
        """Its first version, as a screen would send that."""
        return {"advice_id": self.id, "number": 1}


def id_of(leader, name):
    return next(it["id"] for it in leader.call("people/list") if it["name"] == name)


def checker(leader, name, trade="wood"):
    """Gives a new member, whom the leader has qualified for the trade."""
    member = joined(name)
    qualified = {"was": None, "now": {"last_day": None, "basis": ""}}
    leader.call("qualifications/set", person_id=id_of(leader, name), trade=trade, change=qualified)
    return member


def members(leader):
    """Gives Ann and Bo, and then Cy and Ed, who check wood."""
    return joined("ann"), joined("bo"), checker(leader, "cy"), checker(leader, "ed")


def asked(asker, problem=PROBLEM):
    return asker.call("questions/ask", problem=problem)


def advised(author, question_id, content=CONTENT, problem=PROBLEM):
    return Posted(question_id, author.call("advice/give", question_id=question_id, seen=problem, content=content))


def signed_advice(asker, author, signer, content=CONTENT, problem=PROBLEM):
    """Gives advice on a new question, which has been signed for wood."""
    posted = advised(author, asked(asker, problem), content, problem)
    signer.call("signatures/sign", seen=posted.seen, trade="wood")
    return posted


def started(member, posted, registration="D-1234"):
    return member.call("repairs/start", seen=posted.seen, registration=registration)
