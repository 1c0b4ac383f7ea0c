#!/usr/bin/env python3
"""Starts the built server on data that earlier builds saved."""
import pathlib
import subprocess

from client import alarm_mails, clear_data, running_server, signed_in, wait_for


def restore(archive):
    clear_data()
    subprocess.run(["tar", "-xzf", pathlib.Path(__file__).with_name(archive)], check=True)


def trades_left(member, registration):
    [repair] = member.call("aircraft/get", registration=registration)["repairs"]
    return [it["trade"] for it in repair["remaining"]]


# Bo has asked a question and edited his advice to "Scarf 1:15.", and Cy has signed that.
restore("before_repairs.tar.gz")
with running_server() as leader:
    [question] = leader.call("board/list")["listings"]
    assert leader.call("aircraft/list") == []
    assert leader.call("repair_lists/on_question", question_id=question["id"]) == []

    [card] = leader.call("thread/get", id=question["id"])["cards"]
    leader.call("repairs/start", seen=card["version"], registration="d-1234")
    [repair] = leader.call("aircraft/get", registration="D-1234")["repairs"]
    assert repair["content"]["text"] == "Scarf 1:15." and repair["entries"] == []
    assert [it["signer"] for it in repair["signatures"]] == ["cy"]

# Ann has started a repair on Bo's advice. Cy has objected since, and the mail about that has gone.
restore("before_handovers.tar.gz")
with running_server() as leader:
    ann, cy = signed_in("ann"), signed_in("cy")
    [repair] = ann.call("aircraft/get", registration="D-1234")["repairs"]
    assert (repair["starter"], repair["repairer"], repair["handovers"]) == ("ann", "ann", [])
    [gus] = [it for it in ann.call("handovers/candidates", id=repair["id"]) if it["name"] == "gus"]
    ann.call("handovers/add", id=repair["id"], seen=0, to_id=gus["id"])

    cy.call("clearances/clear", id=repair["id"], seen=repair["latest_alarm"], trade="wood", note="Sound.")
    seen = {"advice_id": repair["advice_id"], "number": 1}
    cy.call("objections/raise", seen=seen, trade="wood", reason="Too steep.")
    [repair] = ann.call("aircraft/get", registration="D-1234")["repairs"]
    assert (repair["starter"], repair["repairer"]) == ("ann", "gus")
    alarms = [it["happening"]["objected"] for it in repair["entries"] if "objected" in it["happening"]]
    assert alarms == [["wood", "Wrong glue."], ["wood", "Too steep."]], alarms

    wait_for(lambda: len(alarm_mails()) >= 2)
    assert sorted(alarm_mails()) == [("gus", "D-1234"), ("leader", "D-1234")]

# Ann has started two repairs on Bo's wood advice, and he has since ticked control cables. Cy has cleared
# wood on D-5678, which was then all that it needed. The mail about both has gone.
restore("before_edited_trades.tar.gz")
with running_server() as leader:
    assert trades_left(leader, "D-1234") == ["wood", "cables"]
    assert trades_left(leader, "D-5678") == []

    # Mail goes in order, so any that was owed would come with that about this new doubt.
    [repair] = leader.call("aircraft/get", registration="D-5678")["repairs"]
    leader.call("advice/withdraw", seen={"advice_id": repair["advice_id"], "number": 2})
    wait_for(lambda: len(alarm_mails()) >= 2)
    assert sorted(alarm_mails()) == [("ann", "D-5678"), ("leader", "D-5678")]
    assert trades_left(leader, "D-5678") == ["wood"]
